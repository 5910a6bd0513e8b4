import test_tabs { css }
import server/scenarios { wait }
import ./account { signed_in }
import ./fixtures { open_site }
import ./main { play }

test "the sample has each kind of answer, whichever day it's loaded on" with scenarios, test_tabs {
  play(() => {
    wait(each(0h, 120h))
    tab = signed_in("admin").open_tab("/")
    tab.click("Load a sample chain")
    tab.click("Requests")
    expect tab.texts(css(".stats dd")) == ["2", "2", "1"]
    expect tab.count(css(".away")) > 0 and tab.count(css(".sister")) > 0
  })
}

test "removing the sample leaves a real center alone" with scenarios {
  play(() => {
    admin = signed_in("admin")
    admin.send(Server.sample.load("UTC"))
    cal = open_site("Oak").family("Cal")
    cal.ask(2)
    admin.send(Server.sample.clear())
    expect admin.send(Server.centers.list()).map(center => center.details.name) == ["Oak"]
    expect cal.day(2).plan is :waiting
    expect admin.send(Server.sample.load("UTC")) fails e and e.message.contains("no centers")
  })
}
