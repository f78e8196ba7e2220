create table orders (id int key, year int, price int);                          -- 1
convert column orders.price to int                                              -- 2
  using case when site() = 'south' then price else price * 100 end
  back case when site() = 'south' then price else price / 100 end;
add column orders.origin text using site();                                     -- 3
split rows of orders into old_orders where year < 2025 and site() <> 'north';   -- 4
