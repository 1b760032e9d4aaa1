// Links and saved games name a match only by its level and number, so each must go on getting the
// puzzle that it has had since the page came out. If a test here fails, then a change has broken
// them. Take it back, and don't record new fingerprints: new puzzles need a new level.
import ./levels { Billing, Level }
import ./setter { set_puzzle }

fn first_match(level: Level) -> List<Text> { portrait(set_puzzle(Billing { level, number: 1 })) }

test first_match {
  :warm_up     => ["lccTCPV", "0.221.2", "1=4 1>0 3>6 5>2", "C>L L>V P>T", "C>LT P>CT L>PV T>LV V>CP"]
  :undercard   => ["ClpTpLpVplPTtpVCptt", ".20..400.4..4122031", "11>10 14>9 18>14 1=5 4=8 5=9 9>13", "C>L T>V", "C>LT P>CV L>PT T>PV V>CL"]
  :main_event  => ["lVpvllPvpllVvttLtCt", "0.1.00212..312.214.", "13=14 13=16 17>16 3=7 3>8 6>10", "C>T", "C>TV P>CL L>CT T>PV V>PL"]
  :title_night => ["lPvcvclptCvvctltlppTlLLvlptltTvLvVTVv", "2.31.24.12343202.021001.5.4134...0.00", "11>5 26>32 30=35 31>35 3>8 5>0 6>11 6>2 7>3 8>14 9>16", "T>L", "C>LT P>CT L>PV T>LV V>CP"]
}

table sample_fingerprint(level: Level) -> Str {
  :warm_up     => "d3e7356e7b7c5643"
  :undercard   => "09640e8c04309312"
  :main_event  => "4a134a5648316e9a"
  :title_night => "bd17641ddd8a63fb"
}

// slow/every_match.stet does the same for all of them.
test "the first 50 matches of each level, and 50 more as far as the last, are as they were" {
  set_time_limit(120s)
  level = each(Level.all)
  numbers = List.filled_by(50, i => i + 1) + List.filled_by(50, i => 9999 - 200 * i)
  puzzles = numbers.map(number => set_puzzle(Billing { level, number }))
  expect fingerprint(puzzles) == sample_fingerprint(level)
}
