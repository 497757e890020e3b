// Stating roads and rest rules.
import json
import server/scenarios { anonymous, kill, start }
import /src/main { with_server }
import /src/samples { us_rules }
import ./boards { set_up_circuit }
import ./requests { hire, log_in, sign_up, state_road }

with scenarios

test "only a dispatcher states a road, and it has to make sense" {
  with_server(() => {
    boss = log_in("boss")
    expect state_road(boss, "reno", "boise", 420, 400).status() == 204
    expect state_road(sign_up("ann"), "reno", "boise", 420, 1).status() == 403
    expect state_road(anonymous(), "reno", "boise", 420, 1).status() == 401

    expect state_road(boss, "Reno", "boise", 420, 400).status() == 400
    expect state_road(boss, "reno", "reno", 420, 400).status() == 400
    expect state_road(boss, "reno", "boise", 420, 0).status() == 400
    expect state_road(boss, "reno", "boise", -1, 400).status() == 400
  })
}

test "a road is replaced, outlasts a crash, and is removed" {
  with_server(() => {
    dee = hire("dee", :dispatcher)
    for minutes in [400, 450] {
      expect state_road(dee, "reno", "boise", 420, minutes).status() == 204
    }

    kill()
    start([])
    expect dee.get("/roads").json_at("roads")
      == `[{"from":"reno","to":"boise","miles":420,"minutes":450}]`

    expect dee.delete("/roads/boise/reno").status() == 404
    expect dee.delete("/roads/reno/boise").status() == 204
    expect dee.get("/roads").int_at("roads.size") == 0
  })
}

test "roads are listed in order, in pages of 1 to 200" {
  with_server(() => {
    ann = set_up_circuit("").ann
    first = ann.get("/roads?limit=4")
    second = ann.get("/roads?limit=4&from={first.text_at("next")}")
    pages = [first, second].map(
      page => List
        .filled_by(page.int_at("roads.size"), i => {
          "{page.text_at("roads.{i}.from")}>{page.text_at("roads.{i}.to")}"
        })
        .join(" ")
    )

    expect pages == ["a>b a>c b>a b>c", "c>a c>b"] and second.json_at("next") == "null"
    expect [0, 200, 201].map(limit => ann.get("/roads?limit={limit}").status()) == [400, 200, 400]
  })
}

test "a dispatcher supplies the rest rules, and drivers read them" {
  with_server(() => {
    (dee, ann) = (hire("dee", :dispatcher), hire("ann", :driver))
    rules = json.encode(us_rules)
    expect ann.get("/rest-rules").status() == 404
    expect ann.put("/rest-rules", rules).status() == 403
    expect dee.put("/rest-rules", rules.replace("2040", "599")).status() == 400
    expect dee.put("/rest-rules", rules.replace("660", "0")).status() == 400
    expect dee.put("/rest-rules", rules).status() == 204
    expect ann.get("/rest-rules").body == rules
  })
}
