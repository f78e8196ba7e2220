at version 8
select a.city, count(distinct site()) as sites, sum(o.cents) as cents
from orders o join addresses a on a.id = o.customer
where o.ledger = 'orders'
group by a.city
order by cents desc
