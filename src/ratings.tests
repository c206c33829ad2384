import test_tabs { css }
import server/scenarios
import ./account { joined, signed_in }
import ./main { play }
import ./people { invited }
import ./students
import ./test_shop { id_of, levels_of, rate }

with scenarios

test "a supervisor signs a student off on one kind, and the student sees it" with test_tabs {
  play(() => {
    (ann, office) = (joined("ann").open_tab("/ratings"), signed_in("admin").open_tab("/students"))
    expect ann.texts(css(".skill-level")) == ["Not rated", "Not rated"]
    office.click("Rate ann on the mill")
    office.click("Improving")
    office.type("Note for the student (optional)", "Good edge finding.")
    office.click("Sign off")
    expect office.texts(css(".rating")) == ["Not rated", "Improving"]

    office.click("ann")
    office.click("Change the mill rating")
    office.click("Sign off")
    ann.reload()
    expect ann.texts(css(".skill-level")) == ["Not rated", "Practiced"]
    expect ann.texts(css(".sign-offs strong")) == ["Mill: Practiced", "Mill: Improving"]
    expect ann.is_visible("Good edge finding.") and ann.is_visible("Takes 1 point of attention")
  })
}

test "a student can't rate anyone, or read another's card" {
  play(() => {
    (ann, bo) = (joined("ann"), joined("bo"))
    student_id = id_of(each(ann, bo))
    change = RatingChange { student_id, kind: :lathe, from: :unrated, to: :practiced }
    expect ann.send(Server.ratings.sign_off(Seen.of(change), "")) fails e and e.kind is :forbidden
    expect ann.send(Server.students.progress(id_of(bo))) fails e and e.kind is :forbidden
    expect levels_of(ann) == [Level.unrated, :unrated]
  })
}

test "a supervisor can't rate themselves or another supervisor" {
  play(() => {
    (admin, (sam, _)) = (signed_in("admin"), invited("sam", :supervisor))
    expect rate(sam, each(sam, admin), :lathe, :practiced) fails e
      and e.message == "Only students are rated."
  })
}

test "a sign-off from a screen that's behind doesn't undo another supervisor's" {
  play(() => {
    (admin, (sam, _), ann) = (signed_in("admin"), invited("sam", :supervisor), joined("ann"))
    seen = sam.send(Server.ratings.preview(id_of(ann), :lathe, :beginner))
    rate(admin, ann, :lathe, :practiced)
    expect sam.send(Server.ratings.sign_off(Seen.of(seen), "")) fails e
      and e.code == "changed_elsewhere"
    expect levels_of(ann) == [Level.practiced, :unrated]
  })
}
