// These tests call the real Python.
import ./samples { variants_of }

fn Variants.text_of(self, listing: Size) -> Text {
  var text = "left over"
  @describe(listing, edit text)
  text
}

const glossary_rows =
  "size,#ml,\ncolor,white,\ncolor,black,\ncolor,noir,black\nsize,xl,\ncolor,ёж,\n"

test "attributes are in the file's order, and values in order of code point, each once" {
  descriptions: List<Text> = ["White/black mug 350 ml", "Mug", "", "ёж noir black XL 90ml 100ml"]
  (_, variants) = variants_of(descriptions, glossary_rows)
  expect List.filled_by(4, listing => variants.text_of(listing))
    == ["size:350ml color:black+white", "", "", "size:100ml+90ml+xl color:black+еж"]
}

test "two attributes may have values of the same name" {
  (_, variants) = variants_of(["red zesty"], "color,red,orange\nflavor,zesty,orange\n")
  expect variants.text_of(0) == "color:orange flavor:orange"
}

test "a listing states nothing if there's no file, or it has no rows" {
  expect Variants.not_given().text_of(7) == ""
  expect variants_of(["red mug"], "").1.text_of(0) == ""
}

test "each listing has its own values, wherever the work is divided" {
  count = each(0, 1, 15, 17, 300)
  (_, variants) = variants_of(List.filled_by(count, at => "mug {at} ml"), glossary_rows)
  for listing in 0..count { expect variants.text_of(listing) == "size:{listing}ml" }
}
