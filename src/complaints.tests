// Shows what a file's reader refuses, for other tests.
import ./problems { Problems }

// Each problem that `parse` finds in the text, as its line number and message.
pub fn complaints<T>(parse: fn(Str) -> T fails Problems, text: Str) -> List<Text> {
  _ = parse(text) catch e { return e.list.map(each => "{each.line}: {each.message}") }
  []
}
