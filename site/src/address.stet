// The address always names the match, so that it can be sent to a friend, and Back works.
import router
import ./levels { Billing }
import ./saves
import ./session

pub fn named_match() -> Billing? { Billing.from_code(try router.query("match")) }

pub fn go_to(wanted: Billing) {
  if wanted != session.billing { router.step("?match={wanted.code()}") }
}

task follow_address {
  restart on router.url

  wanted = named_match() else return router.replace("?match={session.billing.code()}")
  if wanted != session.billing { session.open(wanted) }
  saves.save_place(wanted)
}
