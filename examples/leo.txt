[child: Leo]
Leo had a big[dig] red boat and a little dog[bog, SC].
They went down to the[-] pond, and the dog sat on the bank.
The wind was strong[str-, strong], so the boat went fast.[STOP]
