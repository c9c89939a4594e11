// Helpers that put saves in a tab's storage. A save from an earlier version, or a damaged one, is
// written out as text. Any other is a Progress that's been through json.encode.
import test_tabs { BrowserTab, TabStorageArea }

pub const storage_key = "only-the-feet-show"

// Takes each date and the text of its save, which needn't be one that can be read.
pub fn diary_text(days: [(Text, Text)]) -> Text {
  `{"days":{` + days.map(((date, save)) => "\"{date}\":{save}").join(",") + `}}`
}

// Leaves this as the only save in an area. The tab hears of it as another tab's move.
pub fn store_save(
  tab: BrowserTab,
  date: Str,
  save: Str,
  area: TabStorageArea = :unsent,
  is_heard: Bool = true,
) {
  tab.store(area, storage_key, diary_text([(date, save)]), is_heard: is_heard)
}
