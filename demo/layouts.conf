# The layouts that this site has used. The last one is written, unless --to names another.
LogFormat "%h %l %u %t \"%r\" %>s %b" common
LogFormat "%h %l %u %t \"%r\" %>s %b \"%{User-Agent}i\" \"%{Referer}i\"" swapped
LogFormat "%{%F %T %z}t|%h|%>s|%r|%{User-Agent}i" bars
LogFormat "%h %l %u %t \"%r\" %>s %b \"%{Referer}i\" \"%{User-Agent}i\"" combined
