// Writes quantities as the crew would read them.

type Tonnes = Decimal(3)

// Gives every kilogram, so that a column of these adds up.
pub fn tonnes(kg: Int) -> Text { Tonnes.units(kg).text().with_commas() }

expect tonnes(1_234_050) == "1,234.050"
