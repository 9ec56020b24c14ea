import test_tabs { css }
import server/scenarios
import ./main { play }
import ./helpers/account_calls { invited, signed_in }

with scenarios, test_tabs

test "the measurer adds, renames and removes classes, and is told what stands in the way" {
  play(() => {
    tab = signed_in("measurer").open_tab("/")
    tab.click("Classes")
    expect tab.is_disabled("Remove General") and tab.is_visible("The last class can't be removed.")

    for name in ["dragon", " Dragon "] {
      tab.type("Its name", name)
      tab.click("Add")
    }

    expect tab.is_visible("Another class has that name.")
    expect tab.texts(css(".classes strong")) == ["dragon", "General"]

    tab.click("Rename dragon")
    tab.type("New name", "W".repeat(41))
    tab.click("Save")
    expect tab.has_text(css("dialog"), "Enter a name of up to 40 characters.")
    tab.type("New name", "Vintage")
    tab.click("Save")
    expect tab.texts(css(".classes strong")) == ["General", "Vintage"]

    tab.click("Remove General")
    tab.click("Remove it")
    expect tab.texts(css(".classes strong")) == ["Vintage"]
  })
}

test "nobody else is offered the classes to change" {
  play(() => {
    tab = invited("ann", :secretary).0.open_tab("/")
    expect not tab.is_visible("Classes")
    tab.visit("/classes")
    expect tab.is_visible("Only a measurer can change the classes, or move a boat to another.")
  })
}
