// What a screen shows in place of an allowance, in a week that has turns.
import ../../share/rationing { Share }

pub fn turns_text(share: Share) -> Text? {
  if share.turns() > 0 { share.turns().with_noun("turn") } else { none }
}
