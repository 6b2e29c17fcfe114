time,product,event,quantity
2027-01-09 07:00,karaage,cook,6
2027-01-09 07:20,karaage,sale,2
2027-01-09 07:45,karaage,sale,1
2027-01-09 08:00,karaage,cook,6
2027-01-09 08:10,karaage,sale,2
2027-01-09 08:50,karaage,sale,3
2027-01-09 10:00,karaage,discard,4
2027-01-09 11:40,karaage,sale,2
2027-01-09 12:05,karaage,sale,3
2027-01-09 13:30,karaage,discard,1
2027-01-09 07:00,croquette,cook,4
2027-01-09 08:15,croquette,sale,2
2027-01-09 11:00,croquette,cook,2
2027-01-09 11:30,croquette,sale,2
2027-01-09 12:10,croquette,sale,1
2027-01-09 13:00,croquette,discard,1
