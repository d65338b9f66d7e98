// The only two ways to save a change. The mailbox's rules can't see who a change is for, so it's
// proved here that a change adds no receipts but the ones that were asked for.
import server/rules
import server/saved_state
import ./mailbox { database, Mailbox }
import ./notice { NoticeId, Volunteer }

// Saves a change that adds no receipt. It's inline so that each caller has to prove that.
pub inline fn save<T: Copy + Owned, E: Copy + Owned>(change: saved_state.Edit<Mailbox, T, E>) -> T {
  database.change(rules.no_caller(), (mailbox, tx) => apply(edit mailbox, edit tx, change))
}

inline fn apply<T: Copy + Owned, E: Copy + Owned>(
  edit mailbox: Mailbox,
  edit tx: saved_state.Tx,
  change: saved_state.Edit<Mailbox, T, E>,
) -> T {
  spec before = mailbox
  outcome = change(edit mailbox, edit tx)
  must_hold(proof_only(mailbox.has_only_receipts_of(before)))
  outcome
}

fn must_hold(fact: ProofOnly<Bool>) {
  proved require fact
}

// Records that a volunteer holds these notices.
pub fn save_confirmations(volunteer: Volunteer, ids: [NoticeId]) {
  // It only returns once its one change is on disk.
  claim if succeeds {
    saved_state.Database.change.calls.size == 1 and saved_state.Database.change returned _
  }

  database.change(rules.no_caller(), (mailbox, tx) => {
    // Each of them that was waiting gets a receipt, and none can be sent again, by any clock.
    claim every id in ids {
      not mailbox.is_queued(volunteer, id)
        and if (old mailbox).is_waiting(volunteer, id, tx.now) {
          mailbox.has_receipt(volunteer, id)
        }
    }

    // There's no other new receipt.
    claim every anyone: Volunteer {
      every id: NoticeId {
        if mailbox.has_receipt(anyone, id) and not (old mailbox).has_receipt(anyone, id) {
          anyone == volunteer and ids.has(id)
        }
      }
    }

    tx.allow_when_full()  // Confirming is how a full mailbox empties.
    for done, id in ids {
      invariant every each in ids[..done] { not mailbox.is_waiting(volunteer, each, tx.now) }
      invariant every each: NoticeId {
        if (old mailbox).is_waiting(volunteer, each, tx.now) {
          mailbox.is_waiting(volunteer, each, tx.now) or mailbox.has_receipt(volunteer, each)
        }
      }

      mailbox.confirm(volunteer, id, tx.now)
    }

    // After the clock is set back, `tx.now` can be a minute ahead of it. A notice that it was too
    // late to confirm would then still be sent.
    mailbox.remove_expired(volunteer, ids, tx.now)
  })
}
