// These tests read the marks for direction out of a whole picture.
import ./samples { picture_of }
import ./viewer { group, unbroken, words_from_the_right }

test "an Arabic cause with a Latin word in it reads from the right" {
  expect words_from_the_right(group(picture_of("Late\nA\n نظام VIS معطل"), "card-2"))
    == "نظامVISمعطل"
}

test "words run the way that their first letter does, on every line of the head, cards and key" {
  (start, is_from_the_right) = each(
    ("نظام", true),
    ("(2) אתר", true),
    ("ވިސާ", true),
    ("Visa", false),
    ("٢ Визы", false),
    ("签证", false),
  )
  text = start + each(" VIS معطل!", " PDF", "ـ").repeat(each(0, 1, 5, 40))
  svg = picture_of("{text}\n{text}\n {text} [Ana]\nB\n {text}")
  expected = if is_from_the_right { unbroken(text) } else { "" }
  for id in ["head", "card-1", "card-2"] { expect words_from_the_right(group(svg, id)) == expected }

  // The key has the cause in two columns, and its heading once.
  expect words_from_the_right(group(svg, "key")) == expected.repeat(3)
}
