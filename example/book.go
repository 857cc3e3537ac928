// Package book is a tiny order book, for trying allocbudget.
package book

type Order struct {
	ID              string
	Price, Quantity int
}

type Trade struct {
	Taker, Maker string
	Quantity     int
}

type Book struct {
	asks   []Order
	trades []Trade
	events []any
	halted bool
	Alert  func(message string)
}

//alloc:budget 1 + 2*fills
func (b *Book) Buy(order Order) {
	if b.halted { //alloc:rare
		b.Alert("refused " + order.ID)
		return
	}

	//alloc:bound fills
	for order.Quantity > 0 && len(b.asks) > 0 && b.asks[0].Price <= order.Price {
		order.Quantity -= b.fill(order)
	}
	b.events = append(b.events, "done")
}

func (b *Book) fill(order Order) int {
	ask := &b.asks[0]
	trade := Trade{order.ID, ask.ID, min(order.Quantity, ask.Quantity)}
	b.trades = append(b.trades, trade)
	b.events = append(b.events, trade)
	if ask.Quantity -= trade.Quantity; ask.Quantity == 0 {
		b.asks = b.asks[1:]
	}
	return trade.Quantity
}

//alloc:budget 0
func (b *Book) Cancel(id string) {
	for i := range b.asks {
		if b.asks[i].ID == id {
			b.asks[i].Quantity = 0
		}
	}
}
