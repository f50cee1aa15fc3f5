// The files in example/, and JSON text for the other tests to vary them with.

pub const example_deal: Str = embed "../example/deal.json"
pub const example_signed: Str = embed "../example/signed.json"
pub const example_corrections: Str = embed "../example/corrections.json"
pub const example_statement: Str = embed "../example/statement.txt"
pub const example_itemized: Str = embed "../example/itemized.txt"
pub const example_reopening: Str = embed "../example/reopening.json"

// The example's signed file, with this text as its "deal".
pub fn signed_with(deal: Str) -> Text {
  "{example_signed.trim_end().trim_suffix("}")}, \"deal\": {deal}}"
}

// The example's deal, with this text as its "minimum_payment".
pub fn deal_with_minimum(minimum: Str) -> Text {
  "{example_deal.trim_end().trim_suffix("}")}, \"minimum_payment\": {minimum}}"
}

pub fn new_bill_json(name: Str, amount: Int) -> Text {
  `{"type": "new_bill", "bill": "NAME", "category": "ticketing", "amount": AMOUNT, "submitted": "2026-03-08"}`
    .replace("AMOUNT", "{amount}")
    .replace("NAME", name)
}

pub fn new_sales_json(performance: Str, sales: Str) -> Text {
  `{"type": "takings", "performance": "NAME", "sales": SALES}`
    .replace("SALES", sales)
    .replace("NAME", performance)
}
