import server/scenarios { TestClient, anonymous, checkpoint }
import ./account { mailed_code, signed_in }
import ./main { play }
import ./people
import ./reset

with scenarios

// Returns someone whom the director has invited, and who has chosen a password and signed in.
pub fn newcomer(name: Name, under: Str = "Director") -> TestClient {
  (director, since, login) = (signed_in("director"), checkpoint(), name.lower_ascii())
  _ = director.send(Server.people.invite(name, "{login}@example.com", id_of(director, under)))
  anonymous().send(Server.reset.set_password(mailed_code(login, since), "a-password"))
  signed_in(login)
}

pub fn colleague(director: TestClient, name: Str) -> Colleague {
  everyone = director.send(Server.people.list())
  copy (everyone.first_where(it => it.details.name == name) else panic("not listed"))
}

pub fn id_of(director: TestClient, name: Str) -> Text { colleague(director, name).id }

pub data Company { director: TestClient, hana: TestClient, lee: TestClient, ann: TestClient }

// Most scenes start here. Ann reports to Lee, who reports to Hana, who reports to the director.
pub fn company() -> Company {
  Company {
    director: signed_in("director"),
    hana: newcomer("Hana"),
    lee: newcomer("Lee", under: "Hana"),
    ann: newcomer("Ann", under: "Lee"),
  }
}

test "each person's line runs from their own manager to the director" {
  play(() => {
    Company { director, ann, .. } = company()
    expect ann.send(Server.account.me()).line == ["Lee", "Hana", "Director"]
    expect director.send(Server.account.me()).line.is_empty()
  })
}

test "only a director invites, to a new address and under someone who works here" {
  play(() => {
    (director, hana) = (signed_in("director"), newcomer("Hana"))
    hana_id = id_of(director, "Hana")
    expect hana.send(Server.people.invite("Cy", "cy@example.com", hana_id)) fails e
      and e.kind is :forbidden
    expect director.send(Server.people.invite("Cy", "cy@example.com", "nobody")) fails e
      and e.message == "Choose a manager who still works here."
    _ = director.send(Server.people.invite("Cy", "cy@example.com", hana_id))
    expect director.send(Server.people.invite("Cyd", "CY@example.com", hana_id)) fails e
      and e.message == "Someone here already has that address."
  })
}
