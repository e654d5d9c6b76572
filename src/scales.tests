test "a scale has grades, synonyms and phrases" {
  [scale] =
    parse("# ours\r\n\r\n pace : slight < Modest = mild < very strong\r\n") else panic("one scale")
  expect scale.name == "pace"
  expect scale.terms.map(term => "{term.grade} {term.keys.join("+")}").join(", ")
    == "0 slight, 1 modest, 1 mild, 2 very+strong"
}

test "a mistake is reported with its line" {
  expect parse("\nlow < high") fails Invalid { line_number: 2, problem: :no_name }
  expect parse(" : low < high") fails Invalid { problem: :no_name, .. }
  expect parse("level: low, high") fails Invalid { problem: :one_grade, .. }
  expect parse("level: low < < high") fails Invalid { problem: :empty_term, .. }
  expect parse("level: low < high < Low") fails Invalid { problem: :repeated_term, .. }
}

test "a term may be listed again with its marks in another style, but not at another grade" {
  expect parse(`stance: "patient" = “patient” < firm`) == parse(`stance: "patient" < firm`)
  expect parse(`stance: "patient" < “patient”`) fails Invalid { problem: :repeated_term, .. }
  expect parse("stance: “patient” = “patient” < firm") fails Invalid { problem: :repeated_term, .. }
}

expect defaults()[0].name == "pace"
