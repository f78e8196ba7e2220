create table customers (id int key, name text, city text, fax text);        -- 1
create table orders (id int key, customer int, year int, cents int);        -- 2
rename column customers.name to company;                                    -- 3
add column customers.tier text default 'basic';                             -- 4
split columns (city, fax) of customers into addresses;                      -- 5
split rows of orders into old_orders where year < 2025;                     -- 6
drop column addresses.fax;                                                  -- 7
merge rows of old_orders into orders marking ledger;                        -- 8
