// What each grower who has been served takes home.
import fields
import ./batch { Batch }
import ./bookings { Booking }
import ./plant { Plant }
import ./wording

pub data Receipt {
  // The first grower to be served is number 1.
  number: Int,
  name: Text,
  apples: Text,
  squeezed_ticks: Int,
  juice: Int,
  bags: Int,
  remainder: Int,
  sent_around: Int,
  coolest: Int?,

  // Only a grower who was booked has these.
  promised_for: Int?,
  started_at: Int?,
}

pub Receipt is fields.Fields

pub fn receipts(plant: Plant, bookings: [Booking]) -> List<Receipt> {
  claim result.size == plant.served
  claim every place, receipt in result {
    receipt.name == plant.batches[place].grower.name
      and receipt.juice == plant.batches[place].meter.sum(readings => readings.sum())
      and receipt.juice == receipt.bags * 5000 + receipt.remainder
      and 0 <= receipt.remainder < 5000
  }

  // The rest of a receipt is that grower's too, and it never shows juice bagged under 72 °C.
  claim every place, receipt in result {
    batch = plant.batches[place]
    receipt.number == place + 1
      and receipt.sent_around == batch.sent_around
      and (if batch.coolest_bagged is some(coolest) {
        receipt.coolest == some(Int(coolest)) and coolest >= 720
      } else {
        receipt.coolest is none and receipt.juice == 0
      })
  }

  List.filled_by(plant.served, place => receipt_for(plant.batches[place], place + 1, bookings))
}

fn receipt_for(batch: Batch, number: Int, bookings: [Booking]) -> Receipt {
  booking: read Booking? = bookings.first_where(one => one.grower.id == batch.grower.id)
  Receipt {
    number,
    name: batch.grower.name,
    apples: wording.apples_of(batch.grower),
    squeezed_ticks: batch.meter.sum(readings => readings.size),
    juice: batch.juice(),
    bags: batch.bags,
    remainder: batch.remainder,
    sent_around: batch.sent_around,
    coolest: batch.coolest_bagged,
    promised_for: booking?.at,
    started_at: booking?.started_at,
  }
}
