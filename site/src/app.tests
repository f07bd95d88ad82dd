import test_tabs { css, open_tab }

with test_tabs

test "a new bracelet has three charms" { expect open_tab("/").count(css(".charm")) == 3 }
