// The proof covers the calls that return, so this shows that they do.
expect every_message_returns(each(Rate.all), [[], [7], List.filled(5000, u8(0xff))])
