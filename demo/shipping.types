distinct ParcelId = int
Place = { zip?: text, city: text, street: text }
Parcel = { id: ParcelId, to: Place, recipient: Account, zone: Zone }

# These two are billing's Customer and Invoice under other names.
Account = { invoices: [Bill], home: Place, id: billing.CustomerId }
Bill = { cents: int, customer: Account }

# This is billing's Category, unrolled once.
Zone = { name: text, parent: ?{ name: text, parent: ?Zone } }

# This is almost an Invoice.
Refund = { cents: int, customer: { id: billing.CustomerId, home: Place, invoices: [Credit] } }
Credit = { cents: number, customer: Account }
