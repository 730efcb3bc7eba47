import tasks
import test_tabs { css }
import server/scenarios { checkpoint, wait }
import ./account_helpers { invited, joined }
import ./helpers { answered, brand_with, id_of, letters_to }
import ./main { play }

with scenarios

test "a business is reminded at most once a day, even if a reply is lost" with test_tabs {
  play(() => {
    tab = brand_with(["factory"]).open_tab("/chase")
    wait(1m)
    since = checkpoint()
    tab.set_network(:lost_reply(1))
    tab.click("Remind factory")
    [letter] = letters_to("factory", since) else panic("there should be one reminder")
    expect letter.header("subject") == "Reminder: Heron asks who supplies your materials"
    expect tab.has_text(css(".reminder"), "Reminded")

    tab.hide()
    wait(23h)
    tab.show()
    tab.click("Remind factory")
    expect tab.is_visible("They were reminded less than a day ago, so no other was sent.")
    wait(1h)
    tab.click("Remind factory")
    expect letters_to("factory", since).size == 2
  })
}

test "two managers who remind a business at once send it one mail" {
  play(() => {
    managers = [brand_with(["factory"]), invited("mia", :manager).0]
    reminding = Server.reminders.send(id_of(managers[0], "factory"))
    wait(1m)
    since = checkpoint()
    replies = tasks.map_index(2, i => managers[i].post_call(reminding))
    expect replies.count(reply => reply.status() == 200) == 1
    expect letters_to("factory", since).size == 1
  })
}

test "a business that has answered isn't reminded, and a supplier can't remind anyone" {
  play(() => {
    admin = brand_with(["factory"])
    reminding = Server.reminders.send(id_of(admin, "factory"))
    expect joined("stranger").send(reminding) fails e and e.kind is :forbidden
    answered("factory", [])
    expect admin.send(reminding) fails e and e.message.contains("They've answered now")
  })
}

test "a form was sent \"just now\" for its first minute" with test_tabs {
  play(() => {
    tab = brand_with(["factory"]).open_tab("/chase")
    expect tab.texts(css(".reminder small")) == ["Asked just now"]
    wait(61s)
    expect tab.texts(css(".reminder small")) == ["Asked 1 minute ago"]
    tab.click("Remind factory")
    expect tab.texts(css(".reminder small")) == ["Reminded just now"]
    wait(61s)
    expect tab.texts(css(".reminder small")) == ["Reminded 1 minute ago"]
  })
}
