import codec
import test_tabs { open_tab }
import ./helpers { garden_plan, patch, plan_a }
import ./page_helpers { copied_link, open_plan, open_with, saved_plan }
import ./plan { Needs }

with test_tabs

// The address of a plan whose lot is 18.5 m wide.
fn shared_address() -> Text {
  tab = open_tab("/", browser: "sender")
  tab.type("Lot width", "18.5")
  link = copied_link(tab)
  expect tab.is_visible("A link to this plan has been copied.")
  link
}

test "a link opens the same plan in another browser, where it's then saved" {
  tab = open_tab(shared_address())
  expect tab.value("Lot width") == "18.50" and tab.address() == "/"
  tab.reload()
  expect tab.value("Lot width") == "18.50"
}

test "a link carries every measurement of a plan" {
  sent = garden_plan(each(0..4))
  sender = open_plan(sent)
  expect saved_plan(open_tab(copied_link(sender), browser: "friend")) == sent
}

test "a link carries each of her needs" {
  needs = Needs {
    length: 240,
    breadth: 285,
    eaves: 210,
    peak: 300,
    patches: [patch(:flower_bed, 1, 2, 53, 54)],
  }

  sender = open_with(plan_a.site, plan_a.shed, needs: needs)
  expect saved_plan(open_tab(copied_link(sender), browser: "friend")) == Plan { ..plan_a, needs }
}

test "a link from before there were needs opens with none, even over a plan that has some" {
  older = `{"site":{"lot":{"width":1850,"depth":3000}},"shed":{"x":700,"y":1500,"width":400,"depth":300,"roof":{"shape":"flat","eaves":240,"peak":240}}}`
  _ = open_with(plan_a.site, plan_a.shed, needs: Needs { length: 240 })
  tab = open_tab("/#plan={codec.base64(older)}")
  tab.click("Open it")
  expect tab.value("Lot width") == "18.50" and saved_plan(tab).needs == Needs {}
}

test "a link asks before it replaces someone's own plan" {
  (choice, width) = each(("Keep mine", "30.00"), ("Open it", "18.50"))
  own = open_tab("/")
  own.type("Lot width", "30")
  own.press("enter")
  tab = open_tab(shared_address())
  tab.click(choice)
  expect tab.value("Lot width") == width and tab.address() == "/"
}

test "a link that has been cut short changes nothing" {
  tab = open_tab(shared_address()[..100])
  expect tab.is_visible("That link is damaged, so your plan is as it was.")
  expect tab.value("Lot width") == "16.00"
}
