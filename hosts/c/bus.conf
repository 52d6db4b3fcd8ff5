<!-- A private bus for trying the service, on the socket ./bus. Only its own user can connect. -->
<busconfig>
  <listen>unix:path=bus</listen>
  <auth>EXTERNAL</auth>
  <!-- Replies that a client hasn't read count against the service's incoming bytes. So this has to be more
       than the 127 MiB that the bus holds for one client, or that client could silence the service. -->
  <limit name="max_incoming_bytes">1000000000</limit>
  <policy context="default">
    <allow own="org.example.Power"/>
    <allow send_destination="*"/>
    <allow receive_sender="*"/>
  </policy>
</busconfig>
