// The server gives out a slip's code only once, so the page mustn't lose it.
import test_tabs { css }
import server/scenarios { anonymous, wait }
import ./account { signed_in }
import ./areas
import ./main { play }
import ./people { added }

with scenarios, test_tabs

test "Escape doesn't throw away a crew's slips" {
  play(() => {
    admin = signed_in("admin")
    north = admin.send(Server.areas.add("North"))
    tab = admin.open_tab("/people")
    tab.click("Add a crew")
    tab.type("Works in", north)
    tab.type(css("textarea"), "1, Mutale\n2, Kabwe")
    tab.click("Add and make slips")
    tab.press("escape")
    expect tab.texts(css(".slip strong")) == ["Mutale", "Kabwe"]
  })
}

type Source = new_person | new_crew | new_slip
type Interruption = escape | back | reload

test "every slip that's made stays on the screen until Done is pressed" {
  play(() => {
    (source, interruption) = (Source.all[each(0..3)], Interruption.all[each(0..3)])
    is_on_its_way = each(false, true)
    admin = signed_in("admin")
    (north, _) = (admin.send(Server.areas.add("North")), added("mo"))
    tab = admin.open_tab("/")
    tab.click("People")
    last_button = match source {
      :new_person => {
        tab.click("Add a person")
        tab.type("Full name", "Mutale")
        tab.type("Mine number or username", "1")
        "Add and make a slip"
      }
      :new_crew => {
        tab.click("Add a crew")
        tab.type("Works in", north)
        tab.type(css("textarea"), "1, Mutale\n2, Kabwe")
        "Add and make slips"
      }
      :new_slip => {
        tab.click("Edit mo")
        tab.click("New slip")
        "Make a slip"
      }
    }

    if is_on_its_way { tab.set_network(:late_request(5s)) }
    tab.click(last_button)
    match interruption {
      :escape => tab.press("escape")
      :back => tab.back()
      :reload => tab.reload()
    }

    tab.set_network(:ok)
    wait(20s)
    if interruption is :reload {
      // A page can only have the browser ask, and a test's tab then leaves anyway.
      expect tab.browser_messages().has("Leave site?")
      return
    }

    codes = tab.texts(css(".slip code"))
    expect codes.size == (if source is :new_crew { 2 } else { 1 })
    for code in codes {
      anonymous().send(Server.account.use_slip(code, "a-password"))
    }

    tab.click("Done")
    expect tab.count(css("dialog")) == 0
  })
}
