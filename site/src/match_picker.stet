// The choice of a level, and of a match within it.
import icons { Icon }
import ./address
import ./levels { Level }
import ./saves
import ./session
import ./tools { Tool }

pub view MatchPicker() {
  <nav class="levels" aria-label="Level">
    for level in Level.all { <LevelButton level={level}/> }
  </nav>
  <div class="number">
    <Step label="Previous match" matches={-1}/>
    <span>
      "No. {session.billing.number}"
      if saves.progress.has_solved(session.billing) {
        <Icon name={icons.check} role="img" aria-hidden="false" aria-label="Solved"/>
      }
    </span>
    <Step label="Next match" matches={1}/>
  </div>
}

view LevelButton(level: Level) {
  solved = saves.progress.solved_at(level)
  is_current = session.billing.level == level

  <button
    class="plain"
    aria-pressed={is_current}
    on.click={if not is_current { address.go_to(saves.bookmarks.latest_at(level)) }}
  >
    {level.title}
    if solved > 0 { " " <small>"★{solved}"</small> }
  </button>
}

view Step(label: Str, matches: Int) {
  target = session.billing.plus(matches)

  <Tool
    label={label}
    icon={if matches < 0 { icons.chevron_left } else { icons.chevron_right }}
    disabled={target is none}
    on.click={if target is some(billing) { address.go_to(billing) }}
  />
}
