// The patterns that --test gives, which choose the tests to list.
import glob

// `text` is the pattern as it was given.
pub type Pattern { pub readonly text: Text, escaped: Text }

// Only `*` is special here, but glob also gives a meaning to a backslash and to `?`.
pub fn Pattern.new(text: Str) -> Pattern {
  Pattern { text, escaped: text.replace(`\`, `\\`).replace("?", `\?`) }
}

// Anyone who opens a pull request can give a test a very long name. This takes linear time, which
// the search that fits a --source rule doesn't.
pub fn Pattern.fits(self, name: Str) -> Bool { glob.matches_wildcard(@escaped, name) }

// With no patterns, every test is chosen.
pub fn chooses(patterns: [Pattern], name: Str) -> Bool {
  claim result == (patterns.size == 0 or any pattern in patterns { pattern.fits(name) })

  patterns.is_empty() or patterns.any(pattern => pattern.fits(name))
}
