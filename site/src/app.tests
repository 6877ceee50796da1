import test_tabs { css, open_tab }

with test_tabs

test "every guest is in the hall" { expect open_tab("/").count(css(".guest")) == 14 }
