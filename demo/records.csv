id,kind,status,po_number,paid_on,shipped_on,discount,hours,escalated,void_reason,resolution,approver
1001,invoice,paid,PO-7,2027-01-05,,12.50,,,,,Ada
1002,invoice,void,,,,,,,"Sent twice, sorry",,Ben
2001,order,shipped,PO-9,,2027-01-08,,,,,,
3001,ticket,closed,,,,,1.5,N,,Reset the password,
