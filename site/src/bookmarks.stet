// The player's place in each level.
import json { Json }
import ./levels { Billing, Level }

// The match last opened at each level, with the latest at the end.
pub data Bookmarks { recent: List<Billing> }
Bookmarks is Json

pub fn Bookmarks.latest(self) -> Billing { @recent.last() else @latest_at(:warm_up) }

pub fn Bookmarks.latest_at(self, level: Level) -> Billing {
  @recent.first_where(billing => billing.level == level) else Billing { level, number: 1 }
}

pub fn Bookmarks.visit(edit self, billing: Billing) {
  claim @latest() == billing
  claim every level: Level {
    @latest_at(level) == if level == billing.level { billing } else { (old self).latest_at(level) }
  }

  @recent.retain(other => other.level != billing.level)
  @recent.push(billing)
}
