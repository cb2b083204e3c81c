import json

fn unescaped(text: Str) -> Text { text_of(text) }

test unescaped {
  `a\n\tb\r\\n\"\/`      => "a\n\tb\r\\n\"/"
  `\u003cnil\u003E`      => "<nil>"
  `\ud83d\ude00`         => "😀"
  `\U0001f600`           => "😀"
  `\a\b\v\f\x1b\xc3\xa9` => "\x07\x08\x0b\x0c\x1bé"
  `C:\Users\q\xy\ud83d`  => `C:\Users\q\xy\ud83d`
  `\Uffffffff`           => `\Uffffffff`
  `cut\`                 => "cut"
}

test "unescaping undoes what JSON writes" (text: Text) {
  quoted = json.quote(text)
  expect unescaped(quoted[1..quoted.size - 1]) == text
}
