// Follows the example in README.md, step by step.
import test_tabs { css, open_tab }
import server/scenarios { wait }
import ./main { play }
import ./helpers/account_calls { join_by_form, sign_in_by_form }

test "a new club holds its first ballot, which exempts a boat" with scenarios, test_tabs {
  play(() => {
    (measurer, ann) = (open_tab("/"), open_tab("/", browser: "private window"))
    sign_in_by_form(measurer, "measurer", "a-password")
    join_by_form(ann, "Ann")
    measurer.click("People")
    measurer.click("Let in Ann@example.com")
    wait(15s)

    ann.click("Register a boat")
    ann.type("Boat's name", "Osprey")
    ann.type("Length (mm)", "1100")
    ann.type("Weight (g)", "4000")
    ann.type("Sail area (cm²)", "6000")
    ann.click("Register")

    measurer.click("Propose")
    measurer.type("Limit", "1000")
    expect measurer.is_visible("1 boat of 1 owner would stop qualifying")
    expect measurer.is_visible("1 boat has fresh figures")
      and measurer.is_disabled("Open the ballot")
    measurer.click(css("button", text: "Confirm figures"))
    measurer.click("Open the ballot")

    for button in ["Yes", "Close the ballot", "Close it", "Fleet"] { measurer.click(button) }
    expect measurer.texts(css("tbody td"))[..5] == [
      "Osprey",
      "Ann",
      "General",
      "Exempt",
      "Exempt from the maximum length of 1,000 mm, up to 1,100 mm (ballot 1)",
    ]
  })
}
