#!/bin/sh
# Makes three sites in the working folder: north at version 2, south at 6 and west at 8.
set -e
history=$(dirname "$0")/history.sql

strata init north south west
strata migrate "$history" north south west --to 2

strata load "$history" north customers - <<END
id,name,city,fax
1,Acme,Leeds,555-0101
2,Bolt,York,
END
strata load "$history" north orders - <<END
id,customer,year,cents
1,1,2024,900
2,1,2026,1200
3,2,2026,450
END

strata load "$history" south customers - <<END
id,name,city,fax
1,Cog,Leeds,555-0202
END
strata load "$history" south orders - <<END
id,customer,year,cents
1,1,2025,300
END

strata load "$history" west customers - <<END
id,name,city,fax
1,Dynamo,Bath,555-0303
END
strata load "$history" west orders - <<END
id,customer,year,cents
1,1,2023,100
2,1,2026,800
END

strata migrate "$history" south --to 6
strata migrate "$history" west
