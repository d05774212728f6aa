// Tags, by which an editor says "only if the definitions are still as I read them".
import ./history { History }

// The ETag of a unit's definitions, with its quotes. Every change raises the revision, so a tag
// doesn't come back even if the definitions do.
pub fn current(id: Str, history: History) -> Text { "\"{id}.{history.revision}\"" }

// When an edit may be made.
pub type Condition = always | if_tagged(List<Text>)

pub fn Condition.holds(self, id: Str, history: History) -> Bool {
  match self {
    :always => true
    :if_tagged(tags) => tags.has(current(id, history))
  }
}

// Reads an If-Match header. Whatever isn't `*` is a condition, even if it has no tag in it.
pub fn parse_condition(if_match: Str) -> Condition {
  if if_match == "*" { return :always }
  :if_tagged(if_match.split(',').map(tag => copy tag.trim()))
}

// An editor who read the definitions before a change can't edit them on that tag.
pub proof fn change_ends_tag(id: Text, read_then: History, now: History) {
  require read_then.revision < now.revision
  claim not Condition.if_tagged([current(id, read_then)]).holds(id, now)
}

// The claims on editing go by `holds`, so this says which edits it lets through.
pub proof fn current_tag_is_enough(id: Text, history: History, sent: List<Text>) {
  claim Condition.always.holds(id, history)
  claim Condition.if_tagged(sent).holds(id, history) == sent.has(current(id, history))
}
