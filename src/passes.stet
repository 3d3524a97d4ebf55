// The passes that are planned in a country's lists.
