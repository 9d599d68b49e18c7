import test_tabs { css }
import server/scenarios
import ./account { signed_in }
import ./helpers/examples { home_from }
import ./helpers/office { dispatcher }
import ./helpers/readings { ranking_on }
import ./helpers/requests { add_trip }
import ./main { play }

with scenarios

test "a manager loads the sample into a new server" with test_tabs {
  play(() => {
    tab = signed_in("admin").open_tab("/")
    tab.click("Load a sample carrier")
    expect ranking_on(tab)[..2] == ["1 Lakefront Packaging 725", "2 Delta Paper Mills 715"]
    expect tab.texts(css(".stats dd"))[..2] == ["3,625", "2,615"]
    expect not tab.is_visible("Load a sample carrier")
  })
}

test "the sample is only for a manager, and never joins real data" {
  play(() => {
    (manager, dee) = (signed_in("admin"), dispatcher())
    expect not dee.send(Server.sample.is_offered())
    expect dee.send(Server.sample.load()) fails e and e.kind is :forbidden
    _ = add_trip(dee, home_from("Memphis, TN", :tuesday), 285, "12")
    expect manager.send(Server.sample.load()) fails e and e.kind is :invalid
  })
}
