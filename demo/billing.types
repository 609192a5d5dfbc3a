distinct CustomerId = int
Address = { street: text, city: text, zip?: text }
Customer = { id: CustomerId, home: Address, invoices: [Invoice] }
Invoice = { customer: Customer, cents: int }
Category = { name: text, parent: ?Category }
