create table orders (id int key, zip text, price int, qty int);                   -- 1
convert column orders.price to int using price * 100 back price / 100;            -- 2
add column orders.total int using price * qty;                                    -- 3
convert column orders.zip to int using cast(zip as int) back cast(zip as text);   -- 4
