import ./events { Custody }
import ./helpers { day }

fn specimen(id: SpecimenId) -> Specimen { Specimen { id, limit_mg: 100, custodians: ["museum"] } }

// Each fragment has had 10 mg taken, and the jaw is joined to the tooth.
fn four_fragments() -> Collection {
  var collection = Collection()
  ids: List<SpecimenId> = ["jaw", "tooth", "skull", "toe"]
  for id in ids {
    collection.add(specimen(id))
    collection.individual(id).write_off(10, day(1))
  }

  collection.join(Join { specimen: "jaw", other: "tooth" }, day(2))
  collection
}

test "every fragment leads to the whole individual, through a chain of joins" {
  var collection = four_fragments()
  collection.join(Join { specimen: "skull", other: "tooth" }, day(2))
  expect collection.individual(each("jaw", "tooth", "skull")).sampled == 30
  expect collection.individual("toe").sampled == 10
  expect collection.individuals.size == 2
}

test "a history is never counted twice, or started again" {
  var collection = four_fragments()
  expect collection.join(Join { specimen: "tooth", other: "jaw" }, day(3)) fails :already_joined
  expect collection.join(Join { specimen: "toe", other: "toe" }, day(3)) fails :already_joined
  expect collection.add(specimen("tooth")) fails :name_taken("tooth")
  expect collection.join(Join { specimen: "toe", other: "rib" }, day(3)) fails :unknown_specimen(
    "rib"
  )
}

test "a change of custody affects only the fragment that it names" {
  var collection = four_fragments()
  collection.individual("tooth")
    .set_custodians(Custody { specimen: "tooth", custodians: ["elders"] })
  expect collection.individual("jaw").fragments == [
    Fragment { id: "jaw", custodians: ["museum"] },
    Fragment { id: "tooth", custodians: ["elders"] },
  ]
}
