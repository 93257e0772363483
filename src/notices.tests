import calls { Seen }
import test_tabs
import server/scenarios { Checkpoint, checkpoint, wait }
import ./account { joined, signed_in }
import ./directory { trader }
import ./main { play }
import ./people { id_of, seen_as }
import ./progress { move_through }
import ./sending { refer }
import ./unanswered

with scenarios

// The first line of each mail that they've been sent.
pub fn mail_to(name: Str, since: Checkpoint) -> List<Text> {
  wait(20s)
  since.outgoing_calls("MAIL {name}@example.com").map(sent => Text(sent.body.lines()[0]))
}

test "each side is mailed what concerns them, with a link and without the customer" {
  play(() => {
    ((ann, _), (bo, bo_id)) = (trader("ann", "Plumber"), trader("bo", "Tiler"))
    since = checkpoint()
    ids = ["Mrs", "Mr", "Dr"].map(title => refer(ann, bo_id, "Tiler", name: "{title} Patel"))
    expect mail_to("bo", since)
      == List.filled(3, "ann has referred a customer to you. Please accept or decline.")

    later = checkpoint()
    move_through(bo, ids[0], [:accepted, :won])
    move_through(bo, ids[1], [:declined])
    move_through(ann, ids[2], [:withdrawn])
    expect mail_to("bo", later)
      == ["ann has withdrawn a referral, so please don't contact that customer."]
    expect mail_to("ann", later).sorted() == [
      "bo can't take on your referral. You can pass it to someone else.",
      "bo has confirmed that your referral became paid work. You have the credit.",
    ]
    expect since.outgoing_calls("MAIL").all(it => it.contains("https://app.example/referrals/"))
    for secret in ["Patel", "555 0142", "Retile"] { expect since.places_reached(secret).is_empty() }
  })
}

test "an applicant is told when they're admitted, and someone who is removed hears no more" {
  play(() => {
    ((ann, ann_id), (bo, bo_id)) = (trader("ann", "Plumber"), trader("bo", "Tiler"))
    (_, chair, id) = (joined("cy"), signed_in("chair"), refer(ann, bo_id, "Tiler"))
    since = checkpoint()
    chair.send(Server.people.admit(id_of(chair, "cy"), seen_as("cy", :applied)))
    chair.send(Server.people.remove(ann_id, Seen.of(:admitted)))
    move_through(bo, id, [:accepted, :won])
    expect mail_to("cy", since)
      == ["The chair has admitted you, so you can now give and receive referrals."]
    expect mail_to("ann", since).is_empty()
  })
}

test "the chair can remind a receiver once a day, until they answer" with test_tabs {
  play(() => {
    ((ann, _), (bo, bo_id)) = (trader("ann", "Plumber"), trader("bo", "Tiler"))
    (chair, id) = (signed_in("chair"), refer(ann, bo_id, "Tiler"))
    wait(1h)
    (desk, since, reminding) =
      (chair.open_tab("/chair"), checkpoint(), Server.unanswered.remind(id))
    expect ann.send(reminding) fails e and e.kind is :forbidden
    desk.click("Remind bo")
    expect desk.is_visible("Reminded in the last day") and not desk.is_visible("Remind bo")
    desk.close()
    wait(23h)
    expect chair.send(reminding) fails e and e.message.contains("in the last day")
    expect mail_to("bo", since)
      == ["The chair asks you to accept or decline the referral from ann."]

    wait(1h)
    chair.send(reminding)
    move_through(bo, id, [:accepted])
    expect chair.send(reminding) fails e and e.message.contains("no longer waiting")
  })
}
