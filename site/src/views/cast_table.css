.why { color: inherit; font-size: inherit }
.paging { margin-top: 0.625rem }
