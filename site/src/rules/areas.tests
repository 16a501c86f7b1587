import ./fixtures { upright_van }
import ./fleet { Model }

const tag =
  `{"name":"Toll tag","kind":"fitting","across":175,"down":200,"width":90,"height":30,"margin":64}`

fn read(entries: [Text]) -> List<Area>? {
  saved = json.encode(Model { id: 1, name: "Van", van: upright_van })
    .replace(`"areas":[]`, `"areas":[` + entries.join(",") + "]")
  (try json.try_decode<Model>(saved)).van.areas
}

test "an area reads back, and keeps clear by 10 mm unless it says otherwise" {
  expected = fixtures.area("Toll tag", :fitting, (175, 200), (90, 30), margin: 64)
  expect read([tag]) == some([expected])
  expect read([tag.replace(`,"margin":64`, "")]) == some([Area { ..expected, margin: 10 }])
}

test "each of an area's numbers is read up to its limits, and no farther" {
  (given, least, most) =
    each(("175", -1300, 1300), ("200", 0, 1400), ("90", 10, 2600), ("30", 10, 1400), ("64", 0, 200))

  are_read = [least - 1, least, most, most + 1].map(
    number => read([tag.replace(given, "{number}")]) is not none
  )
  expect are_read == [false, true, true, false]
}

test "a model has at most 12 areas, and each has its own name" {
  many = List.filled_by(13, i => tag.replace("Toll tag", "Tag {i}"))
  expect read(many[..12])?.size == 12 and read(many) is none
  expect read([tag, tag.replace("Toll tag", " toll TAG")]) is none
  expect read([tag.replace("Toll tag", " ")]) is none
}
