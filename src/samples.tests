// Values that the tests beside each module share. They're all one chaplain's, whose id is 1.
import json
import ./matching { Claim, Miles, Slip, TotalMiles }
import ./minutes { Minute, Span }
import ./model { Books }
import ./pay { Terms }
import ./statements { DatedTerms, Records }

pub fn span(starts_at: Minute, ends_at: Minute) -> Span { Span { starts_at, ends_at } }

pub fn slip_at(called_at: Minute) -> Slip { Slip { id: Int(called_at), chaplain_id: 1, called_at } }

pub fn claim_for(
  called_at: Minute,
  arrived_at: Minute,
  left_at: Minute,
  miles: Miles = 4,
) -> Claim {
  Claim { id: Int(called_at), chaplain_id: 1, called_at, arrived_at, left_at, miles }
}

// The model's terms, for months of 300 minutes. The first has a minimum of 60 minutes. The rest
// have one of 90, and twice the rates.
pub fn history() -> List<DatedTerms> {
  [
    DatedTerms { starts_at: 0, terms: json.decode<Terms>(model.first_terms) },
    DatedTerms { starts_at: 300, terms: json.decode<Terms>(model.second_terms) },
  ]
}

// What the service would have on record, given the model's books.
pub fn records_of(books: Books) -> Records {
  Records {
    shifts: books.shifts.map(((from, to)) => span(Minute(from), Minute(to))),
    slips: books.slips.map(minute => slip_at(Minute(minute))),
    claims: books.entries.map(entry => Claim {
      id: entry.id,
      chaplain_id: 1,
      called_at: Minute(entry.called),
      arrived_at: Minute(entry.arrived),
      left_at: Minute(entry.left),
      miles: TotalMiles(entry.miles),
      by_phone: entry.by_phone,
    }),
  }
}
