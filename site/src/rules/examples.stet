// Made-up businesses, each of which shows off one of the form's rules.
import ./application { Application }
import ./details { Details }
import ./structure { Kind, Party, Structure, business }

pub table Example | title: Str              | lesson: Str {
  two_routes      | "Two routes, one owner" | "Amara holds only 10% directly, but a second route takes her over 25%."
  on_the_line     | "Right on the line"     | "Ines has exactly 25%. Ravi has a sliver more, which rounding would hide."
  circle          | "Going in circles"      | "Three companies own each other, so this one can't be finished."
}

pub fn Example.application(self) -> Application {
  match self {
    :two_routes => two_routes()
    :on_the_line => on_the_line()
    :circle => circle()
  }
}

fn two_routes() -> Application {
  var form = application_of([
    (:person, "Amara Okafor", "10%", "Harbor Coffee Ltd"),
    (:company, "Northlight Holdings", "60%", "Harbor Coffee Ltd"),
    (:company, "Tidewater Capital", "30%", "Harbor Coffee Ltd"),
    (:person, "Amara Okafor", "1/3", "Northlight Holdings"),
    (:company, "Berg Family AB", "2/3", "Northlight Holdings"),
    (:person, "Jonas Berg", "80%", "Berg Family AB"),
    (:person, "Elin Berg", "20%", "Berg Family AB"),
    (:person, "Mei Tanaka", "70%", "Tidewater Capital"),
  ])
  jonas = form.structure.find("Jonas Berg") else panic("he's listed above")
  form.details[jonas] = Details {
    born: "1968-04-17",
    nationality: "Swedish",
    address: "Exempelgatan 12, 411 03 Gothenburg, Sweden",
    is_politically_exposed: false,
  }

  form
}

fn on_the_line() -> Application {
  application_of([
    (:company, "Meridian Partners", "75%", "Plumbline Tools Ltd"),
    (:person, "Ravi Menon", "25%", "Plumbline Tools Ltd"),
    (:person, "Ines Duarte", "1/3", "Meridian Partners"),
    (:person, "Tomas Novak", "66.666%", "Meridian Partners"),
    (:person, "Ravi Menon", "1/150,000", "Meridian Partners"),
  ])
}

fn circle() -> Application {
  application_of([
    (:person, "Lena Fischer", "40%", "Carousel Toys Ltd"),
    (:company, "Alder Holdings", "60%", "Carousel Toys Ltd"),
    (:person, "Omar Haddad", "50%", "Alder Holdings"),
    (:company, "Birch Investments", "50%", "Alder Holdings"),
    (:person, "Priya Nair", "30%", "Birch Investments"),
    (:company, "Cedar Group", "70%", "Birch Investments"),
    (:company, "Alder Holdings", "100%", "Cedar Group"),
  ])
}

// Each row is a shareholder, their stake and the company that it's in. The first is in the
// business.
fn application_of(rows: [(Kind, Str, Str, Str)]) -> Application {
  Application { structure: structure_of(rows) catch _ { panic("an example is never refused") } }
}

fn structure_of(rows: [(Kind, Str, Str, Str)]) -> Structure {
  var listed = Structure()
  listed.correct(business, Party { name: rows[0].3, kind: :company })
  for (kind, name, stake, company) in rows {
    listed.add(listed.find(company) else panic("it's listed first"), Party { name, kind }, stake)
  }

  listed
}
