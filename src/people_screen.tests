// An address is all that staff have to tell people apart by, so People shows each one whole.
import calls { Edit }
import test_tabs { BrowserTab, css }
import server/scenarios
import ./account
import ./main { play }
import ./people
import ./helpers/account_calls { invited, joined, signed_in }

with scenarios, test_tabs

fn expect_on_screen(tab: BrowserTab, target: Str, width: Int) {
  expect tab.bounding_boxes(target).all(box => box.x >= 0.0 and box.x + box.width <= F64(width))
}

fn expect_readable(tab: BrowserTab, addresses: [Text], width: Int) {
  expect addresses.all(address => tab.texts(css(".people small")).has(address))
  expect not tab.overflows_horizontally(css("html, .people, .people small"))
  expect_on_screen(tab, css(".people small"), width)
}

test "two people who share a name can be told apart on a phone, before and after they're let in" {
  set_time_limit(2m)
  play(() => {
    addresses: List<Text> = [
      "margaret.holloway@lakeside-mail.example.net",
      "margaret.holloway@lakeside-yachts.example.org",
      "{"w".repeat(60)}@{"w".repeat(56)}.org",
    ]

    for address in addresses { _ = joined("Margaret Holloway", address) }
    staff = each(signed_in("measurer"), invited("Sue", :secretary).0)
    (tab, widths) = (staff.open_tab("/people"), [320, 390, 1_280])
    for width in widths {
      tab.resize(width, 800)
      expect_readable(tab, addresses, width)
      for address in addresses { expect_on_screen(tab, "Let in {address}", width) }
    }

    for address in addresses { tab.click("Let in {address}") }
    for width in widths {
      tab.resize(width, 800)
      expect_readable(tab, addresses, width)
    }
  })
}

test "nothing in any kind of row is cut off or squeezed, at any width from 320 pixels" {
  set_time_limit(3m)
  play(() => {
    sender = invited("Nan", :measurer).0
    _ = sender.send(Server.account.rename(Edit.of("Nan", "W".repeat(100))))
    addresses: List<Text> = List.filled_by(5, i => "{i}{"w".repeat(63)}@{"w".repeat(63)}.example")
    for address in addresses[..3] { _ = joined("W".repeat(100), address) }
    for address in addresses[3..] {
      sender.send(Server.people.invite("Ivy", address, :secretary))
    }

    ids = sender.send(Server.people.list()).filter(it => addresses.has(it.email)).map(it => it.id)
    sender.send(Server.people.let_in(ids[1]))
    for i in [2, 4] { sender.send(Server.people.set_disabled(ids[i], true)) }

    tab = sender.open_tab("/people")
    for width in 320..=1_280 by 32 {
      tab.resize(width, 800)
      expect_readable(tab, addresses, width)
      expect not tab.overflows_horizontally(css(".people li, .people li > div"))
      expect_on_screen(tab, css(".people .badge, .people button"), width)
      expect tab.bounding_boxes(css(".people li > div")).all(box => box.width >= 100.0)
    }
  })
}
