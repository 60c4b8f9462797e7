// JSON for a test to vary, even into what no Plan could hold. A change names its place by a path
// such as "strip.reports.0.surface", and panics if that isn't there, so it can't be silently lost.
import json { Json }
import ./plan { Plan }

pub type Draft { tree: json.Tree }

pub fn Draft.new(source: [u8]) -> Draft { Draft { tree: json.parse(source).tree() } }

// A value that's written as JSON, for a change to put in just as it's spelled.
pub fn raw(source: Str) -> json.Tree {
  json.parse(source).tree() catch e { panic("{source} isn't JSON: {e}") }
}

fn steps(path: Str) -> List<Str> { path.split('.').list() }

// Replaces a value.
pub fn Draft.set<T: Json>(take self, path: Str, value: T) -> Draft {
  new = raw(json.encode(value))
  _ = @tree.edit_at(steps(path), was => replace(edit was, new)) else panic("there's no {path}")
  self
}

// Gives an object a member that it doesn't have.
pub fn Draft.add<T: Json>(take self, path: Str, value: T) -> Draft {
  (parent, some(name)) = path.cut_last('.') else panic("{path} is at the top")
  is_added = @tree.edit_at(steps(parent), object => {
    object.get(name) is none and object.put(name, raw(json.encode(value)))
  })

  if is_added != true { panic("{path} can't be added") }
  self
}

pub fn Draft.remove(take self, path: Str) -> Draft {
  _ = @tree.remove_at(steps(path)) else panic("there's no {path}")
  self
}

pub fn Draft.text(self) -> Text { @tree.json() }

pub fn Draft.read(self) -> Plan { Plan.from_json(@text()) }

// Why the plan is refused, or else "accepted".
pub fn Draft.refusal(self) -> Text {
  _ = @read() catch e { return "{e}" }
  "accepted"
}
