// Stating roads and rest rules.
import server/scenarios
import /src/main { with_server }
import ./boards { set_up_circuit }

with scenarios

test "roads are listed in order, in pages of 1 to 200" {
  with_server(() => {
    ann = set_up_circuit("").ann
    first = ann.get("/roads?limit=4")
    second = ann.get("/roads?limit=4&from={first.text_at("next")}")
    pages = [first, second].map(
      page => List
        .filled_by(page.int_at("roads.size"), i => {
          "{page.text_at("roads.{i}.from")}>{page.text_at("roads.{i}.to")}"
        })
        .join(" ")
    )

    expect pages == ["a>b a>c b>a b>c", "c>a c>b"] and second.json_at("next") == "null"
    expect [0, 200, 201].map(limit => ann.get("/roads?limit={limit}").status()) == [400, 200, 400]
  })
}
