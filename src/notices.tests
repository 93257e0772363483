import calls
import server/scenarios { PeerResponse, checkpoint, day, kill, set_peer, start, wait }
import ./late
import ./main { play }
import ./scenes {
  Scene, accepted_in_march, admit, admitted_mail, ann_and_bo, answer_reminder, declined_mail,
  joined, late_mail, leaked_secrets, mail_to, move_through, outcome_reminder, refer, remove,
  reopened_mail, sent_mail, signed_in, skip_to, trader, withdrawn_mail, won_mail,
}
import ./unanswered

with scenarios

test "each side is mailed what concerns them, with a link and without the customer" {
  play(() => {
    (ann, bo) = ann_and_bo()
    since = checkpoint()
    ids = ["Mrs", "Mr", "Dr"].map(title => refer(ann, bo, "Tiler", name: "{title} Patel"))
    expect mail_to("bo", since) == List.filled(3, sent_mail)

    later = checkpoint()
    move_through(bo, ids[0], [:accepted, :won])
    move_through(bo, ids[1], [:declined])
    move_through(ann, ids[2], [:withdrawn])
    expect mail_to("bo", later) == [withdrawn_mail]
    expect mail_to("ann", later).sorted() == [declined_mail, won_mail]
    expect since.outgoing_calls("MAIL").all(it => it.contains("https://app.example/referrals/"))
    expect leaked_secrets(since).is_empty()
  })
}

test "an applicant is told when they're admitted, and someone who is removed hears no more" {
  play(() => {
    (ann, bo) = ann_and_bo()
    (cy, chair, id) = (joined("cy"), signed_in("chair"), refer(ann, bo, "Tiler"))
    since = checkpoint()
    admit(cy, :applied)
    remove(ann)
    move_through(bo, id, [:accepted, :won])
    expect mail_to("cy", since) == [admitted_mail]
    expect mail_to("ann", since).is_empty()
  })
}

// The subject of each mail that `deed` causes.
fn subjects_after(deed: fn()) -> List<Text> {
  wait(20s)
  since = checkpoint()
  deed()
  wait(20s)
  since.outgoing_calls("MAIL").map(it => it.header("subject"))
}

test "each kind of mail has its subject" {
  play(() => {
    Scene { id, ann, bo } = accepted_in_march()
    (chair, cy) = (signed_in("chair"), joined("cy"))
    (first, second) = (refer(ann, bo, "Tiler", name: "A"), refer(ann, bo, "Tiler", name: "B"))
    expect subjects_after(() => _ = refer(ann, bo, "Tiler", name: "C"))
      == ["You have a new referral"]
    expect subjects_after(() => chair.send(Server.unanswered.remind(first)))
      == ["A referral is waiting for your answer"]
    expect subjects_after(() => move_through(ann, first, [:withdrawn]))
      == ["A referral has been withdrawn"]
    expect subjects_after(() => move_through(bo, second, [:declined]))
      == ["Your referral was declined"]
    expect subjects_after(() => move_through(bo, id, [:lost, :accepted]))
      == ["Your referral has been reopened"]
    expect subjects_after(() => admit(cy, :applied)) == ["Welcome to the circle"]

    expect subjects_after(() => skip_to("04-03")) == ["A referral's outcome is late"]
    expect subjects_after(() => signed_in("ann").send(Server.late.remind(id)))
      == ["A referral's outcome is late"]
    expect subjects_after(() => move_through(signed_in("bo"), id, [:won]))
      == ["Your referral became paid work"]
  })
}

// ## When the relay is down

test "the mail about a missed date goes once the relay is back, days or months later" {
  is_until_july = each(false, true)
  play(() => {
    (_, since) = (accepted_in_march(), checkpoint())
    skip_to("04-02")
    set_peer("smtp", :down)
    wait(day * 5)
    if is_until_july {
      wait(day * 30)
      kill()
      start([])
      wait(day * 56)
    }

    set_peer("smtp", :ok)
    wait(day)
    expect mail_to("bo", since) == [late_mail]
  })
}

test "after a win during an outage, the sender hears of it, and the receiver isn't told it's late" {
  play(() => {
    (id, since) = (accepted_in_march().id, checkpoint())
    skip_to("04-02")
    set_peer("smtp", :down)
    wait(day * 4)
    move_through(signed_in("bo"), id, [:won])
    wait(day)
    set_peer("smtp", :ok)
    wait(day)
    expect mail_to("ann", since) == [won_mail] and mail_to("bo", since).is_empty()
  })
}

test "the mail about a new referral goes after ten days without a relay" {
  play(() => {
    (ann, bo) = ann_and_bo()
    since = checkpoint()
    set_peer("smtp", :down)
    _ = refer(ann, bo, "Tiler")
    wait(day * 10)
    set_peer("smtp", :ok)
    wait(day)
    expect mail_to("bo", since) == [sent_mail]
  })
}

test "a mail that's refused for good isn't tried again, and holds up no other" {
  code = each(550, 552)
  play(() => {
    (ann, bo) = ann_and_bo()
    cy = trader("cy", "Tiler")
    set_peer("smtp", :status(code))
    _ = refer(ann, bo, "Tiler")
    wait(5s)

    set_peer("smtp", :ok)
    since = checkpoint()
    _ = refer(ann, cy, "Tiler")
    expect mail_to("cy", since) == [sent_mail]
    start([])
    wait(day * 5)
    expect mail_to("bo", since).is_empty()
  })
}

table Trouble | response: PeerResponse {
  unreachable | :down
  silent      | :stall
  hanging_up  | :drop
  closing     | :status(421)
  deferring   | :status(451)
  wants_login | :status(530)
  over_limit  | :status(554)
}

table Length | days: Int {
  night      | 1
  four_days  | 4
  season     | 91
  years      | 4_000
}

data Spell { trouble: Trouble, length: Length, ends_in_restart: Bool }
type Outage = List<Spell> where 1 <= it.size <= 3

test "after any outage, each mail that still has something to say goes once" (outage: Outage) {
  set_time_limit(5m)
  play(() => {
    Scene { id: late_id, ann, bo } = accepted_in_march()
    (chair, cy, di) = (signed_in("chair"), joined("cy"), trader("di", "Tiler"))
    wait(20s)

    // This leaves one of every kind waiting. Di's, and all but one of those about a new referral,
    // no longer have anything to say.
    set_peer("smtp", :down)
    admit(cy, :applied)
    ids = ["A", "B", "C", "D"].map(name => refer(ann, bo, "Tiler", name: name))
    chair.send(Server.unanswered.remind(ids[0]))
    move_through(ann, ids[1], [:withdrawn])
    move_through(bo, ids[2], [:declined])
    move_through(bo, ids[3], [:accepted, :lost, :accepted, :won])
    _ = refer(ann, di, "Tiler")
    remove(di)
    skip_to("04-03")
    signed_in("ann").send(Server.late.remind(late_id))

    for spell in outage {
      set_peer("smtp", spell.trouble.response)
      wait(day * spell.length.days, jumps: 20)
      if spell.ends_in_restart { start([]) }
    }

    since = checkpoint()
    set_peer("smtp", :ok)
    wait(day)
    expect mail_to("ann", since).sorted() == [declined_mail, won_mail, reopened_mail]
    expect mail_to("bo", since).sorted()
      == [answer_reminder, late_mail, sent_mail, withdrawn_mail, outcome_reminder]
    expect mail_to("cy", since) == [admitted_mail]
    expect mail_to("di", since).is_empty()
  })
}
