at version 2
select site(), name, fax from customers where fax is not null
