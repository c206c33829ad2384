import server/scenarios
import ./main { play }
import ./people
import ./test_shop { Class, Shop, full_shop, id_of }

with scenarios

fn listed(shop: Shop) -> List<Student> {
  shop.supervisor.send(Server.students.list()).sorted_by(it => copy it.name)
}

test "the list leaves out supervisors, and someone who is disabled until they're enabled" {
  play(() => {
    (shop, Class { bo, cy, .. }) = full_shop()
    bo_id = id_of(bo)
    shop.supervisor.send(Server.people.set_disabled(bo_id, true))
    shop.supervisor.send(Server.people.set_role(id_of(cy), :supervisor))
    expect listed(shop).map(it => copy it.name) == ["ann", "di", "ed"]

    // His ratings come back, but not his booking.
    shop.supervisor.send(Server.people.set_disabled(bo_id, false))
    students = listed(shop)
    expect students.map(it => copy it.name) == ["ann", "bo", "di", "ed"]
    expect students[1].skills.map(it => it.level) == [Level.beginner, :beginner]
    expect shop.loads() == [3, 3, 3, 3, 0, 0, 0, 0]
  })
}
