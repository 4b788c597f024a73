// What the browser remembers from one visit to the next.
import json { Json }
import storage
import ./rules/day { Day }

// The approval ratings are kept under each day's name.
data Records { best_approval: Map<Text, Int> = Map() }
Records is Json

live records = storage.slot("records", Records {})

pub fn best_approval(day: Day) -> Int? { @records.value.best_approval.get(day.name) }

pub fn record_approval(day: Day, approval: Int) {
  @records.change(it => {
    it.best_approval[day.name] = max(approval, it.best_approval.get(day.name) else 0)
  })
}

live mute_setting = storage.slot("muted", false)
pub live is_muted = @mute_setting.value

pub fn toggle_sound() { @mute_setting.set(not @is_muted) }
