import calls { Seen }
import test_tabs { css }
import server/scenarios { wait }
import ./helpers/examples { march, tulsa }
import ./helpers/office { open_office }
import ./helpers/requests { add_load, logging_call, release_trip, sign }
import ./main { play, play_in }
import ./shippers

with scenarios

test "a shipper's stage follows its calls, then its best deal, and goes back at a release" {
  play(() => {
    office = open_office()
    reading = Server.shippers.one(office.bolt)
    expect office.dee.send(reading).shipper.pursuit.stage is :new
    office.sue.send(logging_call(office.bolt, :quoted))
    expect office.dee.send(reading).shipper.pursuit.stage is :quoted
    sign(office.sue, office.memphis_trip, office.bolt_load, :trial(march(9)))
    expect office.dee.send(reading).shipper.pursuit.stage is :trial
    sign(office.sue, office.tulsa_trip, add_load(office.sue, office.bolt, tulsa()))
    expect office.dee.send(reading).shipper.pursuit.stage is :contract

    for trip_id in [office.memphis_trip, office.tulsa_trip] { release_trip(office.dee, trip_id) }

    expect office.dee.send(reading).shipper.pursuit.stage is :quoted
  })
}

test "the screens show each stage, and a salesperson's own calls that are due" with test_tabs {
  play(() => {
    office = open_office()
    office.sue.send(logging_call(office.cask, :spoke, next_call: march(3)))
    office.sue.send(logging_call(office.bolt, :quoted, next_call: march(2)))
    office.sam.send(logging_call(office.acme, :no_answer, next_call: march(4)))
    wait(48h)

    tab = office.sue.open_tab("/")
    expect tab.texts(css(".due strong")) == ["Bolt", "Cask"]
    expect tab.texts(css(".stage")) == ["No answer yet", "Quoted", "Talking"]
    expect office.sam.open_tab("/").count(css(".due")) == 0
    tab.click("Shippers")
    expect tab.texts(css(".next-call")) == ["Mar 4, 2027", "Mar 2, 2027 (due)", "Mar 3, 2027 (due)"]
    tab.click("Bolt")
    expect tab.texts(css(".stats dd")) == ["2", "285", "Quoted", "Mar 2, 2027 (due)"]

    office.sue.send(logging_call(office.bolt, :declined))
    tab.reload()
    expect tab.texts(css(".stats dd")) == ["–", "–", "Not interested", "–"]
  })
}

test "it's still Monday in an office in Missouri when it's Tuesday in Greenwich" {
  play_in("CST6", () => {
    office = open_office()
    wait(18h)
    office.sue.send(logging_call(office.bolt, :no_answer, next_call: march(1)))
    office.sue.send(logging_call(office.cask, :no_answer, next_call: march(2)))
    expect office.sue.send(Server.shippers.to_call()).map(it => it.id) == [office.bolt]
  })
}
