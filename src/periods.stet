// Compares a quote's period with the expiring policy's, since a late or short quote looks cheap.
import ./policy { Note, Policy }

// A quote may be this many days shorter without a note.
const leeway = 3

pub fn period_notes(expiring: Policy, quote: Policy) -> List<Note> {
  var messages = List<Text>()
  if quote.effective > expiring.expires {
    messages.push(
      "It starts on {quote.effective}, after the expiring policy ends on {expiring.expires}."
    )
  }

  (days, expiring_days) = (days_of(quote), days_of(expiring))
  if expiring_days - days > leeway {
    noun = if days == 1 { "day" } else { "days" }
    messages.push("It runs for {days} {noun}, and the expiring policy for {expiring_days}.")
  }

  messages.map(message => Note { position: quote.position, message })
}

fn days_of(policy: Policy) -> Int { policy.expires.day_number() - policy.effective.day_number() }
