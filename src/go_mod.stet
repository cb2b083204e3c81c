// Reads the two things in a go.mod that say whose code a package is.

pub data GoMod { module: Text, required: List<Text> = [] }

// Returns none if it doesn't name its module.
pub fn parse(text: Str) -> GoMod? {
  var module: Text? = none, required = List<Text>(), block: Text? = none
  for line in text.lines() {
    code = line.cut_text("//").0.replace("(", " ( ")
    words = code.words().map(word => "{word.trim_chars(quotes)}")
    (directive, path) = match (block, words[..]) {
      (_, []) => continue
      (none, [opened, "("]) => {
        block = opened
        continue
      }
      (_, [")"]) => {
        block = none
        continue
      }
      (some(opened), [first, ..]) => (opened, first)
      (none, [first, second, ..]) => (first, second)
      (none, [_]) => continue
    }

    if directive == "module" { module = path }
    if directive == "require" { required.push(path) }
  }

  GoMod { module: try module, required }
}

const quotes = ascii_set("\"`")

test "a module and what it requires" {
  text = """
    // The shop.
    module "a.io/shop" // trailing
    go 1.23
    require b.io/log v1.0.0
    require(
      a.io/shop/tax v0.2.0 // indirect
    )
    exclude (
      c.io/old v1.0.0
    )
    """

  expect parse(text) == GoMod { module: "a.io/shop", required: ["b.io/log", "a.io/shop/tax"] }
}

expect parse(each("", "go 1.23", "module")) is none
