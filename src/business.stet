// What a member tells the circle about their business.
import json { Json }
import unicode

pub type BusinessName = Text
  where not it.is_blank() and it.char_count() <= 100, "Enter a name of up to 100 characters."

pub type Trade = Text
  where not it.is_blank() and it.char_count() <= 40, "Keep each trade to 40 characters."

// What a member is looking for, which is empty until they've chosen.
pub type WantedTrade = Text where it.char_count() <= 40, "No trade has over 40 characters."

pub type Trades = List<Trade> where 1 <= it.size <= 5, "Choose from one to five trades."
pub type Phone = Text where it.char_count() <= 40, "Keep the number to 40 characters."
pub type Pitch = Text where it.char_count() <= 300, "Keep this to 300 characters."

// Its owner sets all of this, and every member sees all of it.
pub data Business { name: BusinessName, trades: Trades, phone: Phone = "", pitch: Pitch = "" }
pub Business is Json

// Members type their own trades, so "Tiler" and "tiler " have to be the same one.
pub fn trade_key(trade: Str) -> Text {
  // This is called in loops, where a long text would keep the server busy for seconds.
  proved require trade.char_count() <= 40

  unicode.name_key(trade)
}

pub fn Business.offers(self, wanted: WantedTrade) -> Bool {
  @trades.any(trade => trade_key(trade) == trade_key(wanted))
}

expect Business { name: "Bo's", trades: ["Plumber", "Tiler"] }.offers(" TILER")
expect not Business { name: "Bo's", trades: ["Roof tiler"] }.offers("Tiler")
