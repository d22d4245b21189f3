.why { color: inherit; font-size: inherit }
