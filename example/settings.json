{
  "vendors": [
    {
      "name": "nordord",
      "currency": "SEK",
      "minimum": 50,
      "rates": { "de": 1.50, "fr": 1.65 },
      "discounts": { "similar": 30, "close": 50, "exact": 80, "repeat": 70 },
      "cancel_fee": 25
    },
    { "name": "kotoba", "currency": "EUR", "minimum": 40, "rates": { "ja": 0.18 } }
  ],
  "hold": { "changes": 2, "days": 7 }
}
