expect distinct("banana".char_list()) == ['b', 'a', 'n']
expect first_appearances("banana".char_list(), Set.of(['n', 'z', 'b'])) == ['b', 'n']
