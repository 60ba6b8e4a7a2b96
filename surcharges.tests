import ./money { TooLarge }
import ./samples { largest }

test "tax is on the sum plus its service, or on the sum alone" {
  rates = Rates { service: 22, tax: 8.875 }
  expect levy(rates, service_is_taxed: true, 4000)
    == Surcharge { rates, sum: 4000, service: 880, taxed: 4880, tax: 433.10 }
  expect levy(rates, service_is_taxed: false, 4000)
    == Surcharge { rates, sum: 4000, service: 880, taxed: 4000, tax: 355 }
}

test "half a cent goes up, and anything less goes down" {
  expect levy(Rates { service: 50 }, true, 0.01).service == 0.01
  expect levy(Rates { service: 49.999 }, true, 0.01).service == 0
  expect levy(Rates { tax: 50 }, true, 0.05).tax == 0.03
  expect levy(Rates { tax: 0.001 }, true, 500).tax == 0.01
  expect levy(Rates { tax: 0.001 }, true, 499.99).tax == 0
}

// Unrounded, the tax would be 80% of 1.5 cents, which comes to one cent.
test "the service is rounded before it's taxed" {
  expect levy(Rates { service: 50, tax: 80 }, true, 0.01).tax == 0.02
}

test "the largest amount is surcharged exactly, or else refused" {
  expect levy(Rates { service: 100, tax: 100 }, false, largest).tax == largest
  expect levy(Rates { tax: 8.875 }, true, largest).tax == 8_185_742_682_708_613.53
  expect levy(Rates { service: 0.001 }, true, largest) fails TooLarge {}
}
