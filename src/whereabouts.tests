// Which place counts for a business, as its screen shows it.
import test_tabs { css }
import server/scenarios { TestClient }
import ./account_helpers { joined }
import ./duplicates
import ./helpers { answered, brand_with, buying, id_of, origin, separating, submit }
import ./main { play }
import ./page_helpers { where_is }
import ./sample_chains { jersey_chain }

with scenarios, test_tabs

test "customers place a business as far as they agree, and only while they're in the chain" {
  play(() => {
    chain = jersey_chain()
    expect where_is(chain.admin, "S") == ["It has no place yet."]
    chain.c_says("Tirupur, India")
    submit(chain.a, buying("A", [["S in Erode, India"]], at: "Tirupur, India"))
    expect where_is(chain.admin, "S") == [
      "In India, as its customers say. They give no town, or different ones.",
      "Erode, India Said by A",
      "Tirupur, India Said by C",
    ]

    submit(chain.a, buying("A", [["S in Multan, Pakistan"]], at: "Tirupur, India"))
    expect where_is(chain.admin, "S") == [
      "It has no place, since its customers give different countries.",
      "Multan, Pakistan Said by A",
      "Tirupur, India Said by C",
    ]

    submit(chain.f, buying("F", [["B"]]))
    submit(chain.g, buying("G", [["C"]]))
    expect where_is(chain.admin, "S")
      == ["In Tirupur, India, as its customers say.", "Tirupur, India Said by C"]
  })
}

test "a business's own answer counts before its customers', if it gives a place" {
  play(() => {
    (chain, s) = (jersey_chain(), joined("S"))
    chain.c_says("Tirupur, India")
    submit(s, origin("S"))
    expect where_is(chain.admin, "S")[0] == "In Tirupur, India, as its customers say."
    submit(s, origin("S", at: "India"))
    expect where_is(chain.admin, "S")
      == ["In India, as its own answer says.", "India Its own answer", "Tirupur, India Said by C"]
  })
}

test "what's said of any of a business's addresses counts, but a duplicate's answer doesn't" {
  play(() => {
    admin = brand_with(["factory"])
    answered("factory", [["mill"], ["agent in Erode, India"]])
    answered("mill", [])
    answered("agent", [], at: "Peru")
    agent = id_of(admin, "agent")
    admin.send(Server.duplicates.merge(agent, id_of(admin, "mill")))
    expect where_is(admin, "mill")
      == ["In Erode, India, as its customers say.", "Erode, India Said by factory"]
    admin.send(separating(agent, "agent"))
    expect where_is(admin, "mill") == ["It has no place yet."]
    expect where_is(admin, "agent")[0] == "In Peru, as its own answer says."
  })
}

test "the directory and the diagram show the place that counts" {
  play(() => {
    chain = jersey_chain()
    chain.c_says("Erode, India")
    tab = chain.admin.open_tab("/businesses")
    expect tab.texts(css("tbody td:nth-child(4)")) == [
      "Dhaka, Bangladesh", "Izmir, Türkiye", "Tirupur, India", "Tirupur, India", "TIRUPUR, India",
      "Surat, India", "Erode, India",
    ]
    tab.click("Map")
    expect tab.is_visible("F: Dhaka, Bangladesh")
  })
}
