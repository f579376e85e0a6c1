# The north side. Its sensor missed two readings.
# kind,time (UTC),steel C,air C,humidity %
reading,2027-09-14T15:00,13.0,14.0,51
reading,2027-09-14T16:00,15.3,16.3,44
reading,2027-09-14T19:00,20.8,21.8,31
reading,2027-09-14T20:00,21.7,22.7,30
reading,2027-09-14T21:00,22.0,23.0,29
forecast,2027-09-15T00:00,19.4,20.4,34
forecast,2027-09-15T03:00,13.0,14.0,51
forecast,2027-09-15T06:00,6.6,7.6,78
forecast,2027-09-15T09:00,4.0,5.0,93
forecast,2027-09-15T12:00,6.6,7.6,78
forecast,2027-09-15T15:00,13.0,14.0,51
forecast,2027-09-15T18:00,19.4,20.4,34
forecast,2027-09-15T21:00,22.0,23.0,29
forecast,2027-09-16T00:00,19.4,20.4,34
forecast,2027-09-16T03:00,13.0,14.0,51
forecast,2027-09-16T06:00,6.6,7.6,78
forecast,2027-09-16T09:00,4.0,5.0,93
forecast,2027-09-16T12:00,6.6,7.6,78
forecast,2027-09-16T15:00,13.0,14.0,51
forecast,2027-09-16T18:00,19.4,20.4,34
forecast,2027-09-16T21:00,22.0,23.0,29
forecast,2027-09-17T00:00,19.4,20.4,34
forecast,2027-09-17T03:00,13.0,14.0,51
forecast,2027-09-17T06:00,6.6,7.6,78
forecast,2027-09-17T09:00,4.0,5.0,93
forecast,2027-09-17T12:00,6.6,7.6,78
forecast,2027-09-17T15:00,13.0,14.0,51
forecast,2027-09-17T18:00,19.4,20.4,34
forecast,2027-09-17T21:00,22.0,23.0,29
