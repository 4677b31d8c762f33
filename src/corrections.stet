// A neighbor tells the moderators what's wrong with a listing.
import calls { Seen }
import server/backend { Staff, Tx }
import server/private_rows { Private }
import ./access
import ./account
import ./state { State }

pub type CorrectionText = state.CorrectionText

pub data Correction { business_id: Text, author_id: Text, text: Text }
pub data SignedCorrection { correction: Correction, author: Text }

export mutation send(edit db: State, edit tx: Tx, business_id: Text, text: CorrectionText) {
  key = (access.business(db, business_id).0, copy tx.user_id)
  if db.corrections.has(key) {
    fail calls.invalid("Your last correction to this listing is still waiting for a moderator.")
  }

  db.corrections.insert(key, Private(tx.user_id, state.Correction { text }))
}

export query waiting(staff: Staff, db: State) -> List<SignedCorrection> {
  access.corrections(db, staff).map(((business_id, author_id), saved) => SignedCorrection {
    correction: Correction { business_id, author_id, text: saved.text },
    author: account.name_of(db, author_id),
  })
}

export mutation resolve(staff: Staff, edit db: State, seen: Seen<Correction>) {
  key = (seen.value.business_id, seen.value.author_id)
  all = access.corrections(db, staff)
  saved = all.get(key) else fail calls.not_found("That has already been dealt with.")
  seen.check_unchanged(Correction { ..seen.value, text: saved.text })
  db.corrections.remove(key)
}
