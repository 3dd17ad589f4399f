import ./angle as angles { Angle }
import ./samples { angle }

fn size_of(text: Str) -> Angle? {
  try (try read_lone_half(text)).figure.angle(is_negative: false)
}

test "a number needs no letter, marks or places" {
  expect size_of("40") == angle(40)
  expect size_of(each("48,85", "48.85", "\u{2212}48.85°", "S48.85", "48,85 south"))
    == angle(4885, :degrees, 2)
}

test "minutes and seconds may be parted in any way that a label allows" {
  number = each("40 42 46", "40:42:46", "40º42'46''", "40d42'46\"", "40 deg 42 min 46 sec")
  expect size_of(each("@", "-@", "N @", "@ W").replace("@", number)) == angle(146_566, :seconds)
}

test "anything more or less than one angle isn't read" {
  text = each(
    "",
    "n/a",
    "N",
    "40?",
    "~40",
    "40 m",
    "40 O",
    "40 (S)",
    "- 40",
    "-N40",
    "&minus;40",
    "N 40 S",
    "40 S W",
    "40.5 30",
    "40 42 46 12",
    "40N 74W",
    "4E1",
    "40\n",
  )

  expect (text, read_lone_half(text) is none) == (text, true)
}
